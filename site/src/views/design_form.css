.fields { display: grid; grid-template-columns: repeat(3, minmax(0, 1fr)); gap: 0.75rem; align-items: end }
.two { grid-column: span 2 }
.remove { margin-inline-end: auto }
