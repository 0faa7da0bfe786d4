# Back of the Book Index

A full-screen outliner for a book's index.
