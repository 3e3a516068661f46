form { gap: 0.75rem }
p { margin-block: 0 }
.held { max-height: 25vh; overflow-y: auto }
