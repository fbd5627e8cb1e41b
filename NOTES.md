# Notes

## Open questions about the spec
1. **A later batch can list a real name or number that is already someone's stand-in.** "Always the same stand-in" and "no stand-in equals a listed original" then pull apart. The mapping keeps the stand-in, and each form of it that equals an original is masked and reported from then on. Listing everyone, and every known number, in the first batch avoids it.
2. **There are only so many initials.** If a person's stand-in initials would be someone else's, real or invented, their bare initials are masked and reported, and the batch doesn't fail.
3. **Is a number with a wrong check digit an identifier?** It's taken as one, since a mistyped card number gives away nearly all of the real one. Its stand-in has a valid check digit.
4. **Is "will" a mention of Will?** A short list of ordinary words, which the caller can replace, is left alone and reported. Any other word that spells a listed name is replaced.
5. **The "random numbers" in the pool** are taken as the seed of every choice, and not as ready-made account numbers.

## Rules that must always hold
1. A person or a number keeps the same stand-in, in every document and every later batch.
2. Two different people or numbers never share a stand-in, or a short form of one.
3. No stand-in is a listed name, a short form of one, or a real number that was listed or found.
4. A short form that could mean two people is never pinned on either. It's masked and reported.
5. A replacement number has the shape of the original, and valid check digits.
6. No listed name, and nothing that fits a listed shape, stays in a document unreported. All other text stays exactly as it was.
