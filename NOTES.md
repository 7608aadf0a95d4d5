# Notes

## Open questions
- **What is a word?** SPEC.md doesn't say. A hyphen between letters is taken to be inside a word, so that "Non-smoker" never becomes "smoker". Callers with names such as "prod-eu-web" can turn that off. Chinese, Japanese and Thai text is cut only at spaces, punctuation and brackets, since finding its words takes a dictionary.
- **What about a label that's empty when it arrives?** It's returned as it came, under no heading. Trimming never *makes* one empty.
- **When does a saving justify a heading?** When it's at least 10 columns of text, which the caller can change.

## Rules that must always hold
1. I can always get my label back, byte for byte, from its headings and its short label.
2. Two labels that were different never have the same short label under the same headings.
3. Trimming never leaves a label empty, or with only spaces and separators.
4. No cut falls inside a word, a number or a bracketed phrase.
5. A label that arrives later gets those same promises, and one that the rule was made from is trimmed just as it was the first time.
6. A label is never lost or refused, and the order that I give them in doesn't change how they're trimmed.
