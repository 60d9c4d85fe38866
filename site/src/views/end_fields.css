.end-fields { display: grid; gap: 0.6rem }
label { font-size: 0.8rem }

.fields { display: grid; grid-template-columns: repeat(auto-fit, minmax(5.5rem, 1fr)); gap: 0.5rem; align-items: end; max-width: none }
.fields button { align-self: end }

.crack-fields { display: flex; gap: 0.25rem; align-items: center }
.crack-fields label { flex: 1; display: flex; justify-content: space-between; align-items: center }
.crack-fields input { width: 6rem }
