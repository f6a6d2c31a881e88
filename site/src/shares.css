.turns { columns: 24rem; margin-top: 0.75rem; padding: 0; list-style: decimal inside; line-height: 1.9 }
