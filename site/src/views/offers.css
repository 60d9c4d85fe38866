.offers { --gap: 0.35rem; max-height: 9rem; padding: 3px; overflow-y: auto; outline: none }
button { max-width: 100%; height: auto; min-height: 1.8rem; white-space: normal }
button small { white-space: nowrap }
