.picker { display: grid; gap: 0.2rem }
