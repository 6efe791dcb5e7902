// The plan that a new file starts with.
import ./plan { Plan }
import ./quality { Step }

pub const starting_plan = Plan { steps }

// "Thumbnails to 15 fps" comes too late to do anything, so that there's a wasted step to find.
const steps: List<Step> = [
  Step { stream: :thumbnails, cut: :detail(:medium) },
  Step { stream: :thumbnails, cut: :rate(:low) },
  Step { stream: :screen, cut: :rate(:medium) },
  Step { stream: :speaker, cut: :detail(:medium) },
  Step { stream: :thumbnails, cut: :rate(:medium) },
  Step { stream: :thumbnails, cut: :detail(:low) },
  Step { stream: :thumbnails, cut: :keep(4) },
  Step { stream: :speaker, cut: :rate(:medium) },
  Step { stream: :screen, cut: :detail(:medium) },
  Step { stream: :thumbnails, cut: :keep(0) },
  Step { stream: :speaker, cut: :detail(:low) },
  Step { stream: :screen, cut: :rate(:low) },
  Step { stream: :speaker, cut: :keep(0) },
  Step { stream: :screen, cut: :keep(0) },
  Step { stream: :voices, cut: :rate(:low) },
  Step { stream: :voices, cut: :detail(:low) },
]
