# synonyms

A Stet package that expands a query into a graph of equivalent phrasings, and matches documents
against it. SPEC.md says what it's for, and NOTES.md has the rules that it keeps.
