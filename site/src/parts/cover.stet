import ../rules/books { Book }
import ../rules/languages { Language }

// A drawn cover. Its color is its language's, and its pattern comes from its title.
pub view Cover(book: Book, is_large: Bool = false) {
  pattern = book.title.bytes.sum(byte => Int(byte)) % 5

  <span
    class="cover language-{book.language.name} pattern-{pattern}"
    class.large={is_large}
    aria-hidden="true"
  >
    if is_large { <b>{book.title}</b> } else { <b>{initial(book.title)}</b> }
  </span>
}

fn initial(title: Str) -> Text {
  for letter in title.chars { return "{letter}" }
  ""
}

// A language is always named as well as colored.
pub view LanguageTag(language: Language) {
  <span class="language language-{language.name}" title={language.own_name}>{language.label}</span>
}
