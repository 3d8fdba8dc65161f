// The small things that stand in lines. Each is drawn with its base on the origin.
import ../rules/line { Load }

// The player's shoes are the only red ones in the courtyard.
pub view Sneaker() {
  <path class="sneaker" d="M-18 -3v-19q7 4 13 -2q5 10 16 12q8 2 8 9z"/>
  <path class="laces" d="M-3 -18l-4 3 M2 -14l-4 3"/>
  <path class="sole" d="M-19 -5h28q0 -5 3 -7q7 2 8 8q0 5 -4 5h-32q-3 0 -3 -6z"/>
}

table footwear(style: Int) -> Str {
  0    => "M-10 0v-19h10v9q12 2 12 10z"
  1    => "M-10 0v-10q6 3 10 -1q12 3 12 11z"
  else => "M-10 0v-4h8q1 -9 8 -7q6 2 6 11z"
}

pub view OldShoe(look: Int) {
  <path class="old-shoe leather-{look % 4}" d={footwear(look % 3)}/>
}

pub view Belongings(load: Load) {
  match load {
    :folders(count) => for level in 0..count {
      <path
        class="folder"
        transform="translate({level % 2 * 3} {-9 * level})"
        d="M-15 0v-11h10l3 3h17v8z"
      />
    }
    :parcel => <path
      class="parcel"
      d="M-14 0v-24h28v24z M0 0v-24 M-14 -12h28 M0 -24l-7 -6 M0 -24l7 -6"
    />
    :pillow => <path
      class="pillow"
      d="M-17 0q4 -11 0 -22q17 -5 34 0q-4 11 0 22q-17 4 -34 0z M-4 -15h8 M4 -15l-8 8 M-4 -7h8"
    />
  }
}
