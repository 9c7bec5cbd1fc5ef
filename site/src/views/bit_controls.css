section { --gap: 0.75rem; }
label { gap: 0.1rem; }
label > span { display: flex; justify-content: space-between; }
label b { color: var(--tone); }
small { font-size: 0.8rem; }
small span { white-space: nowrap; }
input { width: 100%; --primary: var(--tone); --ring: var(--tone); }
.total { margin: 0; font-size: 0.875rem; }
.presets { display: grid; grid-template-columns: repeat(5, 1fr); gap: 0.25rem; }

.presets button {
  flex-direction: column;
  gap: 0;
  height: auto;
  padding: 0.35rem 0;
  font-size: 0.75rem;
}

.presets b { font: 600 1.05rem var(--font-digits); }
