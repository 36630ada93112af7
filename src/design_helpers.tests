// What the tests of the layout and the drawings share.
import ./layout { Design }
import ./message
import ./paper { Paper }

pub fn design_for(text: Str, paper: Paper = :a4) -> Design {
  layout.arrange(message.parse(text), paper)
}
