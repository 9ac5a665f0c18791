.toolbar {
  display: flex;
  flex-wrap: wrap;
  align-items: center;
  gap: 0.15rem;
  padding: 0.5rem 0.9rem 0.5rem 0.6rem;
  border-bottom: 1px solid #e4dbc3;
}

label { margin-inline-start: auto; font-size: 0.875rem; }

@container (max-width: 38rem) {
  span { display: none; }
}
