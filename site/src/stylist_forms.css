.week { display: grid; gap: .35rem }
.day-hours { display: grid; grid-template-columns: 6.75rem repeat(2, minmax(0, 1fr)); gap: .35rem; align-items: center; min-height: 2.25rem }
.day-hours input[type=time] { width: 100% }

@media (width < 30rem) { ::-webkit-calendar-picker-indicator { display: none } }
