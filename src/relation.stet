// What a reference says about the other heading.

// `words` are used within a sentence, and `title` starts one. The reader tries these in order, so
// "see also" has to come before "see".
pub table Relation | words: Str | title: Str {
  see_also         | "see also" | "See also"
  see              | "see"      | "See"
  same_as          | "same as"  | "Same as"
}
