.pair { display: grid; grid-template-columns: repeat(auto-fit, minmax(11rem, 1fr)); gap: 0.75rem }
.uneven { grid-template-columns: 6.5rem minmax(0, 1fr) }
.pair :is(input, select), label select { width: 100%; min-width: 0 }

.field { display: grid; gap: 0.375rem }
.field > span { font-weight: 500 }

.span { display: flex; flex-wrap: wrap; align-items: center; gap: 0.5rem }
.span select { width: 6.75rem; min-width: 0 }
