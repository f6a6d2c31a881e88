// What a visitor sees, at any address.
import ../../share/gifts { BoxSettings, Gift, Kind, Liters }
import ../../share/words { Name }
import ./carton { Carton }
import ./sign_in { SignInForm }

pub view Welcome() {
  <main class="flow welcome">
    <hgroup>
      <h1>"Room in Mama's Box"</h1>
      <p>
        "Mama lists what she can buy, and everyone at home ranks their wishes. The balikbayan box is shared evenly, with room kept for a surprise."
      </p>
    </hgroup>
    <div class="form"><SignInForm/></div>
    <Carton
      settings={BoxSettings { space: 85, surprise_room: 13 }}
      gifts={pictured}
      child_ids={["Ate", "Kuya", "Bunso"]}
      caption="With love, Mama"
    />
  </main>
}

const pictured: List<Gift> = [
  gift("Ate", "Rubber shoes", :shoes, 10, is_bought: true),
  gift("Ate", "Lotion", :care, 4),
  gift("Ate", "Hoodie", :clothes, 8),
  gift("Kuya", "Corned beef", :pantry, 8),
  gift("Kuya", "Basketball", :sports, 14, is_bought: true),
  gift("Bunso", "Chocolates", :sweets, 6, is_bought: true),
  gift("Bunso", "Building blocks", :toys, 11),
  gift("Bunso", "Art set", :school, 5),
]

fn gift(child: Str, name: Name, kind: Kind, size: Liters, is_bought: Bool = false) -> Gift {
  Gift { child_id: child, child_name: child, thing_id: name, name, kind, size, is_bought }
}
