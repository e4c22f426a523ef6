// Where the charts are looking.
import ../rules/viewport { Viewport }
import ./study

pub live visible = Viewport.whole(study.network.months)
