// What each core does next, and which core is first. Any core's event can be changed, which a heap
// wouldn't allow.
import ./machine { Core }

// A core starts an instruction, or hands over the task that has just run a `move`. A single `work`
// can take as many ticks as an Int holds.
pub data Event { tick: i128, core: Core, hand_to: Core? = none }

// Tasks are handed over between ticks, so that it makes no difference which core is the lower.
fn is_earlier(a: Event, b: Event) -> Bool {
  (a.tick, a.hand_to is none, a.core) < (b.tick, b.hand_to is none, b.core)
}

// A tournament. Node n has the earlier event of nodes 2n and 2n + 1, and the second half of the
// nodes are the cores'. An idle core has no event.
pub type Agenda { nodes: List<Event?> }

pub fn Agenda.new(cores: Size) -> Agenda { Agenda { nodes: List.filled(2 * cores, none) } }

pub fn Agenda.first(self) -> Event? { @nodes[1] }
pub fn Agenda.get(self, core: Core) -> Event? { @nodes[@leaf(core)] }
pub fn Agenda.set(edit self, event: Event) { @replace(event.core, event) }
pub fn Agenda.clear(edit self, core: Core) { @replace(core, none) }

fn Agenda.leaf(self, core: Core) -> Int { @nodes.size / 2 + core }

fn Agenda.replace(edit self, core: Core, event: Event?) {
  var node = @leaf(core), winner = event
  @nodes[node] = winner
  while node > 1 {
    if @nodes[node ^ 1] is some(rival) and not (winner is some(best) and is_earlier(best, rival)) {
      winner = rival
    }

    node /= 2
    @nodes[node] = winner
  }
}
