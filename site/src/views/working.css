aside { margin-top: auto; padding-top: 0.75rem; border-top: 1px solid var(--border); }
ol { margin: 0.25rem 0; padding-left: 1.125rem; font-size: 0.8125rem; }
li { margin: 0; }
