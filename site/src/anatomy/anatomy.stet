// Builds the figure that a genome describes. Each part is given its own gene and no other, which is
// why a locked gene keeps its shape whatever it's attached to.
import ../rules/genome { Gene, Genome, Part }
import ../shape/figure { Figure, hip }
import ./arms { grow_forelimbs }
import ./back { grow_back }
import ./body { grow_body }
import ./forms { form_of }
import ./head { grow_head }
import ./horns { grow_horns }
import ./legs { grow_hind_legs }
import ./neck { grow_neck }
import ./tail { grow_tail }

pub fn figure_of(genome: Genome) -> Figure {
  var sketch = Figure()
  sockets = grow_body(edit sketch, genome.gene(:body))
  nape = grow_neck(edit sketch, sockets.shoulder.socket_for(:neck), genome.gene(:neck))
  crown = grow_head(edit sketch, nape.socket_for(:head), genome.gene(:head))
  grow_horns(edit sketch, crown.socket_for(:horns), genome.gene(:horns))
  grow_forelimbs(edit sketch, sockets.shoulder.socket_for(:forelimbs), genome.gene(:forelimbs))
  grow_hind_legs(edit sketch, hip.socket_for(:hindlimbs), genome.gene(:hindlimbs))
  grow_back(edit sketch, sockets.withers.socket_for(:back), genome.gene(:back))
  grow_tail(edit sketch, hip.socket_for(:tail), genome.gene(:tail))
  sketch
}

pub fn form_name(part: Part, gene: Gene) -> Text { form_of(part, gene).label() }
