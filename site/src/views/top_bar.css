header {
  display: flex;
  flex-wrap: wrap;
  align-items: center;
  justify-content: space-between;
  gap: 0.5rem 1.5rem;
}

hgroup { flex: 1 1 24rem; }
h1 { font-size: 1.875rem; line-height: 1.15; }
.row { --gap: 0.25rem; }
