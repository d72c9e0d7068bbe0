// Each species' color, which is bright on the map and dark in the notebook.
import ../rules/species { Species }

pub table glow(species: Species) -> Literal {
  :pharaoh    => "#ffc04d"
  :tambourine => "#ff9ad0"
  :drover     => "#ff7d5e"
  :vesper     => "#b9a2ff"
  :grinder    => "#63e3f0"
  :kettle     => "#dcf77a"
}

pub table ink(species: Species) -> Literal {
  :pharaoh    => "#8a5600"
  :tambourine => "#a82a6e"
  :drover     => "#ac3517"
  :vesper     => "#5b3fb8"
  :grinder    => "#066873"
  :kettle     => "#506600"
}
