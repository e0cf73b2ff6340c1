# Paired Bilingual Paragraphs

An HTTP service on Postgres that keeps a notice's English and French paragraphs paired while they're
edited. SPEC.md is the brief, and NOTES.md has the rules.
