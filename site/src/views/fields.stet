// The kinds of field that the forms are made of. Each one reports every change as it's made.
import time { Date }
import ../desk
import ../rules/credit { Copies, Count, StatedTolerance }
import ../rules/dates
import ../rules/dossier { Dossier }
import ../rules/figures { Figure }
import ../rules/unreadable { Field }

pub view TextField(label: Str, text: Text, hint: Str = "", on.change: Text) {
  <div class="field">
    <label>
      {label}
      <textarea rows="1" spellcheck="false" value={text} on.input={on.change(value)}></textarea>
    </label>
    <Hint text={hint}/>
  </div>
}

// A field whose text is read as a date or a figure. Text that can't be read counts as a blank, so
// that an old entry is never checked in its place. That text is saved under `field`, which is none
// only if no check reads the entry.
view ReadField<T: Equal + Copy + Owned>(
  label: Str,
  field: Field?,
  entry: T?,
  read: fn(Str) -> T?,
  show: fn(T?) -> Text,
  complaint: Str,
  hint: Str,
  on.change: T?,
  ...input,
) {
  // What was last typed is shown for as long as it stands for the entry. Leaving the field tidies
  // it, unless it can't be read.
  var typed: Text? = none
  live text = if unreadable_in(field) is some(saved) {
    saved
  } else if @typed is some(typed) and read(typed) == entry {
    typed
  } else {
    show(entry)
  }

  // With no `field` to save it under, text that can't be read is only in `typed`.
  live is_unreadable = unreadable_in(field) is not none or (entry is none and not @text.is_blank())

  fn enter(text: Text) {
    next = read(text)
    @typed = text
    on.change(next)

    known = field else return
    is_readable = next is not none or text.is_blank()

    // Only the saved text is shown, since another tab may correct it.
    if not is_readable { @typed = none }
    set_unreadable(known, if is_readable { none } else { text })
  }

  <div class="field">
    <label>
      {label}
      <input
        autocomplete="off"
        aria-invalid={@is_unreadable}
        value={@text}
        on.input={enter(value)}
        on.blur={if not @is_unreadable { @typed = none }}
        ...
      />
    </label>
    if @is_unreadable {
      <small class="danger" role="alert">{complaint}</small>
    } else {
      <Hint text={hint}/>
    }
  </div>
}

fn unreadable_in(field: Field?) -> Text? { (try desk.open_dossier).unreadable.get(try field) }

fn set_unreadable(field: Field, text: Text?) {
  if text is some(entry) {
    desk.change(it => it.unreadable[field] = entry)
  } else if unreadable_in(field) is not none {
    desk.change(it => _ = it.unreadable.swap_remove(field))
  }
}

// A browser's own date field says nothing of a date that isn't whole, so this one takes text.
pub view DateField(field: Field, date: Date?, hint: Str = "", on.change: Date?) {
  <ReadField
    label={field.label()}
    field={field}
    entry={date}
    read={dates.parse}
    show={dates.show_entered}
    complaint="Enter a whole date, such as 31 Dec 2027, or clear the field."
    hint={hint}
    on.change={on.change(value)}
    spellcheck="false"
    placeholder="YYYY-MM-DD"
  />
}

// It goes by its field's name, unless it's given a `label`.
pub view FigureField(
  field: Field?,
  figure: Figure?,
  label: Text? = none,
  places: Size = 0,
  most_places: Size = 4,
  most: Figure? = none,
  hint: Str = "",
  on.change: Figure?,
) {
  <ReadField
    label={label else (field?.label() else panic("it needs a label or a field"))}
    field={field}
    entry={figure}
    read={text => read_figure(text, most_places, most)}
    show={entered => figures.show_entered(entered, places: places)}
    complaint={how_to_write(most_places, most)}
    hint={hint}
    on.change={on.change(value)}
    inputmode="decimal"
  />
}

fn read_figure(text: Str, places: Size, most: Figure?) -> Figure? {
  figure = try figures.parse(text, places)
  if figure <= (most else figure) { figure } else { none }
}

fn how_to_write(places: Size, most: Figure?) -> Text {
  if most is some(limit) { return "Enter a whole number up to {figures.show(limit)}." }
  if places == 0 {
    "Enter a whole number."
  } else {
    "Enter a number such as 1,250.50, with up to {places} decimals."
  }
}

pub view MoneyField(field: Field, amount: Figure?, hint: Str = "", on.change: Figure?) {
  <FigureField
    field={field}
    figure={amount}
    places={2}
    most_places={2}
    hint={hint}
    on.change={on.change(value)}
  />
}

pub view CountField(
  field: Field?,
  count: Count?,
  label: Text? = none,
  most: Count = 999,
  hint: Str = "",
  on.change: Count?,
) {
  <FigureField
    label={label}
    field={field}
    figure={count.map(whole => as_figure(whole))}
    most_places={0}
    most={as_figure(most)}
    hint={hint}
    on.change={on.change(value.map(figure => Count(figure.to_int(:down))))}
  />
}

fn as_figure(count: Count) -> Figure { figures.Number(count) }

pub view ToleranceFields(
  over_field: Field,
  under_field: Field,
  tolerance: StatedTolerance,
  hint: Str,
  on.change: StatedTolerance,
) {
  <div class="field">
    <div class="pair">
      <CountField
        field={over_field}
        count={tolerance.plus}
        most={99}
        on.change={on.change(StatedTolerance { ..tolerance, plus: value })}
      />
      <CountField
        field={under_field}
        count={tolerance.minus}
        most={99}
        on.change={on.change(StatedTolerance { ..tolerance, minus: value })}
      />
    </div>
    <Hint text={hint}/>
  </div>
}

pub view Checkbox(label: Str, is_checked: Bool, is_disabled: Bool = false, on.change: Bool) {
  <label>
    <input
      type="checkbox"
      checked={is_checked}
      disabled={is_disabled}
      on.change={on.change(checked)}
    />
    {label}
  </label>
}

view Hint(text: Str) {
  if text != "" { <small class="muted">{text}</small> }
}

// Fields that can only be read once the papers have been presented.
pub view Entries(dossier: Dossier, children: view()) {
  <fieldset class="entries stack" disabled={dossier.is_presented()}>children()</fieldset>
}

pub view CopiesFields(
  originals_field: Field,
  copies_field: Field,
  copies: Copies,
  on.change: Copies,
) {
  <div class="pair">
    <CountField
      field={originals_field}
      count={copies.originals}
      on.change={on.change(Copies { ..copies, originals: value })}
    />
    <CountField
      field={copies_field}
      count={copies.copies}
      on.change={on.change(Copies { ..copies, copies: value })}
    />
  </div>
}
