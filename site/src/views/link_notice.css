#link-notice { break-inside: avoid; }
.stack { --gap: 0.4rem; }
