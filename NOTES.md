# Notes

## Open questions
- **What is a synonym?** The spec doesn't say. Here it's a pair that the editor marks, a heading
  that has pages and still says "See" another, or two headings with the same words in another case,
  order or number ("dog training" and "Training: of dogs").
- **What if the rough index has a broken cross-reference?** It's set aside as a query, which is
  flagged and kept in the working file, but never printed. That includes general ones such as
  "See also specific breeds", since the spec wants each to lead to an existing heading.
- **Where does the count of lines go?** It's on the screen, and in a last line of the finished file.

## Rules that always hold
1. Rearranging never loses a page reference: each page goes where its heading goes.
2. Rearranging never invents a page reference.
3. Separate mentions on neighboring pages become a range only when I join them.
4. Every cross-reference leads to a heading that exists and has pages, its own or a subheading's.
5. Following "See" never takes a reader round in a loop.
6. What I save is what I get back, and the finished index lists every heading with all its pages.
7. The count of lines is the number of lines that the finished index takes.
