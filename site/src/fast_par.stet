// app.stet has this file built as Wasm, in which the search for a par is about seven times as fast.
import ./rules/par { Deal, Par }

export fn par_of(deal: Deal) -> Par { deal.par() }
