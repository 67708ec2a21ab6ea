// A field for a number, which says what it takes when an entry is refused.
import notices
import widgets/toasts

pub table Quantity | keypad: Literal | allowed: Str {
  enlargement      | "numeric"       | "a whole number from 110 to 500"
  width            | "numeric"       | "a whole number from 1 to 3840"
  size             | "decimal"       | "a number from 4 to 240 with two decimals at most"
}

pub view NumberField(label: Str, takes: Quantity, ...input) {
  // An entry that's refused at Enter is refused again when she leaves the field.
  var is_explained = false

  // Stet reads the entry, as it's written in her language. Outside a form, it refuses one with a
  // notice that has no limits in it, and names the field only by starting with its label.
  live refusal = notices.all.first_where(
    notice => notice.kind is :invalid and notice.text.starts_with("{label}:")
  )

  fn explain() {
    toasts.show("{label} takes {takes.allowed}.", kind: :warning)
  }

  task replace_notice {
    restart on @refusal

    notice = @refusal else return
    if not @is_explained { explain() }
    @is_explained = true
    notice.choose(:dismiss)
  }

  // With an on.input, the field's value would be put back at each key.
  <input
    aria-label={label}
    inputmode={takes.keypad}
    on.beforeinput={@is_explained = false}
    on.invalid.prevent={explain()}
    ...
  />
}
