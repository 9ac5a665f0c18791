.merging { width: min(56rem, 100vw - 1.5rem); max-width: none; }

.choices {
  display: grid;
  grid-template-columns: repeat(auto-fit, minmax(8.5rem, 1fr));
  gap: 0.75rem;
  margin-top: 1rem;
}

.choice {
  display: flex;
  flex-direction: column;
  align-items: stretch;
  justify-content: start;
  gap: 0.15rem;
  padding: 0.6rem;
  border: 2px solid #d9cfb4;
  border-radius: 0.75rem;
  font-size: 0.9rem;
  text-align: center;
  white-space: normal;
}

.choice:enabled { border-color: #4d8a5c; }
.choice:enabled:hover { box-shadow: 0 0 0 3px #a9d1b2; }
.choice:enabled small { color: #2f6b3e; font-weight: 600; }
.choice.partial:enabled { border-color: #b99a4a; }
.choice.partial:enabled small { color: #7a5c0e; }
.choice:disabled { border-style: dashed; opacity: 1; color: var(--pencil); }
.choice:disabled .picture { opacity: 0.35; }

.picture { display: grid; grid-template: 100% / 100%; height: clamp(7rem, 24vw, 15rem); }
.cross { place-self: center; font-size: 4rem; }

footer { display: flex; flex-wrap: wrap; align-items: center; gap: 0.75rem; }
footer p { flex: 1 1 16rem; margin: 0; }
