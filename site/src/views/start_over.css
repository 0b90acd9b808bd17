.start-over { display: flex; align-items: center; justify-content: end; gap: 0.75rem }
.start-over :global(button) { flex: none }
.start-over p { margin: 0 }
