.shade { fill: var(--crack); fill-rule: evenodd; opacity: 0.38; pointer-events: none }

.key { display: flex; flex-wrap: wrap; gap: 0 0.9rem; list-style: none; margin: 0; padding: 0; font-size: 0.8rem }
.key li { display: flex; align-items: center; gap: 0.35rem; margin: 0; color: var(--muted-foreground) }
.line { width: 1.3rem; border-top: 3px solid var(--straight) }
.line[data-grain="rift"] { border-top: 3px dashed var(--rift) }
.patch { width: 1rem; height: 0.8rem; background: var(--heartwood); border: 1px solid var(--latewood) }
