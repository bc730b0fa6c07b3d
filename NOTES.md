# Notes

## Open questions about the spec
- **What is the required share?** The spec gives no figure. It is 80%, and `--share` changes it.
- **How does a file name its poet and title?** The spec doesn't say. A file is one poem, with
  optional `Şair:` and `Başlık:` lines. A title or a signature with no label is counted as verse.
- **Who lists the suffixes?** A list is built in, and `--suffixes` replaces it. The circle should
  read it over, since it decides what counts as a rhyme.
- **Is a suffix set aside when only one of two lines has it?** No. As with the traditional redif,
  both must have it. So "dağlar" rhymes with "bahar", and not with "bağda".

## Rules that must always hold
1. A line has one syllable for each of its vowels.
2. Dotted and dotless i are never taken for each other, in capitals or in small letters.
3. A poem gets a meter only when the required share of its lines agree, and then every line that
   differs is listed by its number in the file.
4. A pause is never placed inside a word.
5. Repeated words and listed suffixes never pass for a rhyme.
6. No poem is lost or counted twice: it is in the index once, and in its own poet's profile, or
   else I am told why its file was left out.
