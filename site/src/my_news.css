.my-news {
  display: flex;
  flex-wrap: wrap;
  gap: .6rem 1rem;
  align-items: center;
  padding: .8rem 1.25rem;
  border: 1px solid var(--tone);
  border-radius: calc(var(--radius) * 1.5);
  background: var(--tone-soft);
}

p { flex: 1 1 16rem; max-width: none; margin: 0 }
