.jobs {
  display: grid;
  grid-template-columns: repeat(auto-fill, minmax(min(var(--job-width, 14rem), 45%), 1fr));
  gap: 0.6rem;
  margin: 0;
  padding: 0;
  list-style: none;
}

li { display: grid; margin: 0; }

.job {
  display: flex;
  align-items: center;
  justify-content: start;
  gap: 0.7rem;
  padding: 0.6rem 0.75rem;
  border: 1px solid var(--border);
  border-radius: var(--radius);
  background: var(--card);
  text-align: start;
}

.job:hover { border-color: var(--ring); background: var(--selected); }
.words { display: grid; }
small { color: var(--muted-foreground); }
