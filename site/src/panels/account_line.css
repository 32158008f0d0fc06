.account {
  margin: 0;
  font-size: min(0.95rem, 2.6cqw);
  line-height: var(--account-height);
  text-align: center;
  white-space: nowrap;
  color: var(--muted-foreground);
}

b { color: var(--gold); }
