# share-price

Works out a takeover's exact price per share, with options and convertible bonds counted, and
compares it with the analysts' older Python function. SPEC.md has the brief.
