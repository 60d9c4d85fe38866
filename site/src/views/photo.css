img { position: absolute; max-width: none; translate: -50% -50%; border-radius: 0 }
.grip { position: absolute; inset: 0; cursor: move; touch-action: none }

.controls { --gap: 0.4rem 0.6rem; margin-bottom: 0.6rem }
.controls p { flex-basis: 100%; margin: 0; font-size: 0.85rem }
.controls label { flex: 1 1 40%; font-size: 0.8rem }
