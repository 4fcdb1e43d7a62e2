// How each kind of fish looks.
import ../fish { Kind }

// The girth is half of the body's greatest width, as a share of its length.
pub table Coat | back: Str | flank: Literal | belly: Str | fin: Str  | girth: F64 {
  blue         | "#2f7fb0" | "#aee6f5"      | "#f4fbff"  | "#8cc6dc" | 0.1
  rose         | "#c9564f" | "#f7a48b"      | "#ffe9d9"  | "#e57f6c" | 0.2
  silver       | "#6c7f88" | "#e6e9df"      | "#ffffff"  | "#aebbb8" | 0.12
  sand         | "#94692f" | "#d0a558"      | "#a87c3c"  | "#e2c182" | 0.24
  olive        | "#26382f" | "#b4c673"      | "#eef0cf"  | "#7c9152" | 0.135
}

pub table coat_of(kind: Kind) -> Coat {
  :sardine  => :blue
  :bream    => :rose
  :mullet   => :silver
  :flounder => :sand
  :bass     => :olive
}
