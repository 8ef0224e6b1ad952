.milestone-editor, ul, form { display: flex; flex-flow: row wrap; align-items: center; gap: 0.4rem }
ul { margin: 0; padding: 0; list-style: none }
li { margin: 0 }
li button { gap: 0.2rem; padding-inline: 0.6rem 0.4rem; border-radius: 2rem }
input { width: 8.5rem }
p { flex-basis: 100%; margin: 0 }
