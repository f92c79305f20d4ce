import icons { Icon }

pub view IconButton(label: Str, icon: icons.Drawing, ...button) {
  <button type="button" class="ghost icon small" aria-label={label} data-tip={label} ...>
    <Icon name={icon}/>
  </button>
}

// A field of something that's already saved. It goes back to `text` unless `on.enter` changes that.
pub view Field(label: Str, of: Str, text: Text, on.enter: Text, ...input) {
  <label>
    {label}
    <input
      aria-label="{label} of {of}"
      autocomplete="off"
      value={text}
      on.change={on.enter(value)}
      ...
    />
  </label>
}
