.paste { width: 44rem; max-width: calc(100vw - 1.5rem) }
.field { display: grid; gap: 0.35rem }
h3 { margin: 0; font-size: 0.95rem }
textarea { field-sizing: fixed; width: 100%; height: 7rem; font: 0.8rem/1.5 ui-monospace, monospace }
textarea::placeholder { opacity: 0.7; font-style: italic }
.alert { margin: 0; overflow-wrap: anywhere }
