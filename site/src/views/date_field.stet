// A field for a date, which is typed with the day first.
pub view DateField(label: Str, edit text: Text, ...input) {
  <label>
    {label} <input
      placeholder="dd.mm.yyyy"
      inputmode="decimal"
      autocomplete="off"
      value={edit @text}
      ...
    />
  </label>
}
