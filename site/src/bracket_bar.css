.arm { container-type: inline-size; margin: 1.4rem 0 1.3rem; border-top: 3px solid var(--ink); pointer-events: none }
.arm.bump { border-left: 1px solid var(--ink) }
.arm.bump::before { content: ""; position: absolute; left: -1px; height: 0.7rem; border-left: 3px solid var(--ink) }
.caption { position: absolute; bottom: calc(100% + 4px); left: 50%; translate: -50%; font-size: 0.78rem; font-weight: 600; white-space: nowrap }

@container (width < 9rem) { .dip .kind { display: none } }
@container (width < 6rem) { .kind { display: none } }
@container (width < 3.6rem) { .caption { font-size: 0.65rem } }
@container (width < 2.2rem) { .caption { display: none } }

.handle { position: absolute; z-index: 2; top: 1.4rem; bottom: 1.3rem; width: 0.7rem; translate: -50%; outline: none; cursor: ew-resize; touch-action: none; background: linear-gradient(var(--dip), var(--dip)) center / 2px 100% no-repeat }
.grip { position: absolute; top: 0.6rem; left: 50%; translate: -50% -50%; display: grid; place-items: center; width: 1.7rem; height: 1.7rem; border-radius: 50%; color: #2b1a00; background: var(--dip); box-shadow: 0 1px 4px #0005; transition: scale 0.1s }
.handle:hover .grip { scale: 1.12 }
.handle:focus-visible .grip { outline: 2px solid var(--foreground); outline-offset: 2px }
