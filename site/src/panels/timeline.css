.timeline { grid-template-rows: auto auto minmax(0, 1fr); gap: 0.25rem; min-height: 0; padding-bottom: 0.3rem; font-size: 0.75rem; }
.timeline > header { flex-wrap: wrap; justify-content: start; gap: 0.25rem 0.75rem; }
.lanes { overflow: hidden auto; }
.line { display: grid; grid-template-columns: min(10.5rem, 38%) minmax(0, 1fr); align-items: center; line-height: 1.4; }
.line > span { overflow: hidden; text-overflow: ellipsis; white-space: nowrap; }
input { width: 100%; margin: 0; }

/* The margin is half a slider's thumb, so that a lane's times line up with the slider's. */
.history { position: relative; height: 8px; margin-inline: 8px; background: var(--raised); }
.history i { position: absolute; top: 50%; translate: -50% -50%; }
.history .band { translate: 0 -50%; }
.band { width: 16px; height: 8px; background: var(--tone-color); }
.band.tone-possible { height: 4px; }
.called { width: 9px; height: 9px; border-radius: 50%; background: var(--clear); outline: 2px solid var(--panel); }
.passed { width: 9px; height: 9px; rotate: 45deg; background: white; outline: 2px solid var(--panel); }
.cursor { width: 1px; height: 17px; background: var(--primary); }
.key, .key span { display: flex; align-items: center; gap: 0.35rem; color: var(--faint); }
.timeline .key { flex-wrap: wrap; gap: 0 0.8rem; margin-inline-start: auto; }
