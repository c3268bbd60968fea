// The colors that tell lines apart on a dark ground. Gold is also --gold in style.css.
pub table Accent | color: Literal {
  gold           | "#ffd977"
  aqua           | "#7fcfd0"
  coral          | "#f2957f"
  lilac          | "#c9abe0"
  leaf           | "#aad58c"
}
