.list > li { display: grid; grid-template-columns: 6.5rem minmax(0, 1fr); align-items: baseline }
p { display: flex; justify-content: space-between; gap: .75rem; max-width: none; margin: 0 }
a { overflow-wrap: anywhere }
span { white-space: nowrap }
