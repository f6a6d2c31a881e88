// What a box costs. These are for Mama, since a child is sent no amounts to add up.
import ../../share/gifts { Gift, cost_of, total_cost }
import ../../share/money { Amount }

pub view Spending(gifts: [Gift], budget: Amount?) {
  live spent = total_cost(gifts.filter(gift => gift.is_bought))
  live total = total_cost(gifts)

  <div class="spending">
    <dl class="stats">
      <div><dt>"Spent"</dt><dd>"{@spent}"</dd></div>
      <div><dt>"Still to buy"</dt><dd>"{@total - @spent}"</dd></div>
      match budget {
        none => <div><dt>"In all"</dt><dd>"{@total}"</dd></div>
        some(most) if @total > most => <div>
          <dt>"Over the budget"</dt><dd class="danger">"{@total - most}"</dd>
        </div>
        some(most) => <div><dt>"Under the budget"</dt><dd>"{most - @total}"</dd></div>
      }
    </dl>
    <Unpriced gifts={gifts}/>
  </div>
}

pub view Paid(gifts: [Gift]) {
  <div class="paid">
    <p>"You paid " <b>"{total_cost(gifts)}"</b> " in all for their wishes."</p>
    <Unpriced gifts={gifts}/>
  </div>
}

view Unpriced(gifts: [Gift]) {
  live count = gifts.count(gift => gift.price is none)

  if @count > 0 {
    <p class="muted">"{@count.with_noun("gift has", "gifts have")} no price."</p>
  }
}

pub view ShareCost(gifts: [Gift], child_id: Str, limit: Amount?) {
  live cost = cost_of(gifts, child_id)

  <div class="row cost">
    <span>"Cost " <b>"{@cost}"</b></span>
    if limit is some(most) and @cost > most {
      <span class="badge danger">"{@cost - most} over the limit for one child"</span>
    }
  </div>
}
