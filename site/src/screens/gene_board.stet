// The eight genes of a litter, each of which is picked from a parent or left to chance.
import icons { Icon }
import ../rules/dog { Dog }
import ../rules/genes { Gene, Part }
import ../rules/odds { Plan }
import ../rules/pairing { Picks, Side, most_picks }
import ./growth_chart { GrowthBar }

pub view GeneBoard(first: Dog, second: Dog, edit picks: Picks) {
  live plan = Plan { first: first.genes, second: second.genes, picks: @picks }

  for part in Part.all {
    <div class="genes">
      <b>{part.label}</b>
      <GeneChoice
        gene={Gene { part, edge: :start }}
        first={first}
        second={second}
        picks={edit @picks}
      />
      <div class="result"><GrowthBar part={part} timing={@plan.timing(part)}/></div>
      <GeneChoice
        gene={Gene { part, edge: :stop }}
        first={first}
        second={second}
        picks={edit @picks}
      />
    </div>
  }
}

view GeneChoice(gene: Gene, first: Dog, second: Dog, edit picks: Picks) {
  <div class="gene">
    <small>"{gene.edge.name} at"</small>
    if first.genes.age(gene) == second.genes.age(gene) {
      <span class="shared"><b>"{first.genes.age(gene)}"</b> " in both"</span>
    } else {
      <div class="options">
        <Pick gene={gene} parent={first} side={:first} picks={edit @picks}/>
        <button
          class="plain chance"
          aria-label="{name_of(gene)} by chance"
          aria-pressed={not @picks.has(gene)}
          on.click={_ = @picks.swap_remove(gene)}
        >
          <Icon name={icons.shuffle}/>
        </button>
        <Pick gene={gene} parent={second} side={:second} picks={edit @picks}/>
      </div>
    }
  </div>
}

view Pick(gene: Gene, parent: Dog, side: Side, edit picks: Picks) {
  <button
    class="plain"
    aria-label="{name_of(gene)} at {parent.genes.age(gene)}, from {parent.name}"
    aria-pressed={@picks.get(gene) == side}
    disabled={@picks.size >= most_picks and not @picks.has(gene)}
    on.click={@picks[gene] = side}
  >
    <b>"{parent.genes.age(gene)}"</b> " {parent.name}"
  </button>
}

fn name_of(gene: Gene) -> Text { "{gene.part.label} {gene.edge.name}" }
