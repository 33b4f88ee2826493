// This module is only here for its proofs, and no caller runs it. Each call's own claims are beside
// its code. These parts make the calls as a user would, and prove what follows from those claims:
//
// - refusals: a loop or a triple rules out every arrangement.
// - kinds: the kind of answer doesn't depend on how the graph was written down.
// - orders: true orders are never refused or contradicted, and both ways of asking agree.
// - charts: bars keep the pairs and the orders, and no good chart is refused.
// - out_of_range: no count, node or width can stop a caller's program.
//
// The other two files in proofs/ are the lemmas of names.stet and sharing.stet.

part proofs/charts, proofs/kinds, proofs/orders, proofs/out_of_range, proofs/refusals

import ./chart_rules { are_on_line, count_points, shares_evenly }
import ./named_rules {
  are_distinct, are_known, has_bare_loop_by_name, is_right_by_name, is_arrangement_by_name,
  is_bare_loop_by_name, is_triple_by_name,
}
import ./names { by_position, links_match, position }
import ./order_rules { is_conflict, is_solution }
import ./overlaps {
  ChartError, InputError, Timeline, UnknownNode, Verdict, arrange, arrange_named,
  arrange_named_with_orders, arrange_with_orders, fit_to_width,
}
import ./rules {
  Answer, Interval, Triple, are_in_range, are_linked, avoids, has_bare_loop, is_right,
  is_arrangement, is_bare_loop, is_path, is_triple, max_list_size, overlap,
}

// A generic function is only proved for the types that the package gives it.
pub fn prove_for_each_type_of_name(number: Int, text: Text, borrowed: Str, width: Int) {
  call_generic_proofs<Int>(number, width)
  call_generic_proofs<Text>(text, width)
  call_generic_proofs<Str>(borrowed, width)
}

// Every generic function of the parts belongs here. Each is proved for all its inputs, and not just
// for the ones that it's given here.
fn call_generic_proofs<Node: Key + Copy>(name: Node, width: Int) {
  _ = arrange_real_named_overlaps<Node>([], [], [])
  _ = reordered_kinds_agree<Node>([], [], [], [])
  _ = named_chart_of<Node>([], [], width)
  _ = named_chart_with_orders<Node>([], [], [], width)
  _ = ask_both_ways_by_name<Node>([name], [], [], name, 0)
  _ = ask_of_real_named_history<Node>([name], [], [], [], name, name)
}
