.steady { display: grid; align-items: center }
.steady > * { grid-area: 1 / 1 }
p { max-width: none; margin: 0 }
span { visibility: hidden }
span::before { content: attr(data-text) }
