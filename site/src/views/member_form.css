.pair { display: grid; grid-template-columns: repeat(auto-fit, minmax(11rem, 1fr)); gap: 0.75rem }
.pair :is(input, select), label select { width: 100%; min-width: 0 }

.field { display: grid; gap: 0.375rem }
.field > span { font-weight: 500 }

.span { display: flex; align-items: center; gap: 0.5rem }
.span select { width: 7.5rem; min-width: 0 }
