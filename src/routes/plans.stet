// The routes that compare ways of shutting the lost keys out.
import json { Json }
import server/http { Request }
import server/verbs { Verbs }
import ../planner { Strategy, propose }
import ../proposal { Estimate, NewPattern, Prices, Step }
import ../state { Caretaker, database }

pub fn add_routes(edit router: http.Router<Text>) { router.read("GET /options", compare) }

data Option {
  strategy: Strategy,
  estimate: Estimate,
  new_patterns: List<NewPattern>,
  steps: List<Step>,
}

data Comparison is Json { cheapest: Strategy, options: List<Option> }

fn compare(_: Caretaker, request: Request, prices: Prices) -> Comparison {
  database.read(request, state => {
    options = Strategy.all.map(strategy => {
      proposal = propose(state.register, strategy, prices, 1)
      estimate = proposal.estimate(state.register, prices)
      Option { strategy, estimate, new_patterns: proposal.new_patterns, steps: proposal.steps }
    })

    cheapest = options.min_by(option => option.estimate.cost) else panic("there are strategies")
    Comparison { cheapest: cheapest.strategy, options }
  })
}
