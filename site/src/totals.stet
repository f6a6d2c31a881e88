// The figures that go under a drawing of a box, for someone who can't hover over it.
import ../../share/gifts { BoxSettings, Gift, total_size }

pub view Totals(settings: BoxSettings, gifts: [Gift], free_label: Str) {
  live chosen = total_size(gifts)

  <dl class="totals">
    <div><dt>"Wishes"</dt><dd>"{@chosen} L"</dd></div>
    <div><dt>"Surprises"</dt><dd>"{settings.surprise_room} L"</dd></div>
    <div><dt>{free_label}</dt><dd>"{settings.room_for_wishes() - @chosen} L"</dd></div>
  </dl>
}
