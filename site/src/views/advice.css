.advice {
  display: flex;
  flex-wrap: wrap;
  align-items: center;
  align-content: center;
  gap: 0.5rem;
  min-height: 5.5rem;
  padding: 0.6rem 1.1rem;
  border-top: 1px solid #e4dbc3;
  outline: none;
  background: #f2ead4;
  --bottle-height: 2.6rem;
}

p { flex: 1 1 16rem; margin: 0; line-height: 1.4; }
.wrong { color: var(--red); }
.refusal { flex: none; padding: 0.6rem 1.1rem; background: var(--red); color: #fff; }

@media (max-width: 50rem) {
  .strip { position: sticky; bottom: 0; z-index: 1; }
  .advice { padding: 0.5rem 0.8rem; font-size: 0.875rem; }
  .advice p { flex-basis: 9rem; }
}
