// Reads a printed equation as a person would. It knows nothing of the code that wrote it.
import ./conditions { Method }
import ./fraction { Fraction }

// Indexes are numbered as they first appear.
pub type Factor = b(Int) | c(Int) | a(Int, Int)
pub data Sum { index_count: Int, factors: List<Factor> }

// Reads a left side such as "sum b_i c_i^2 a_ij c_j".
pub fn read(text: Str) -> Sum {
  var names = List<Text>(), factors = List<Factor>()
  for word in (text.strip_prefix("sum ") else panic("{text} isn't a sum")).words() {
    (base, power) = word.cut('^')
    indexes = index_names(base[2..]).map(name => {
      _ = names.push_unique(name)
      names.find(name) else panic("it was just added")
    })

    factor: Factor = match (base[..2], indexes) {
      ("b_", [i]) => :b(i)
      ("c_", [i]) => :c(i)
      ("a_", [i, j]) => :a(i, j)
      else => panic("{word} isn't a factor")
    }

    factors.grow_by((power else "1").to_int() else panic("{word} has a bad power"), factor)
  }

  Sum { index_count: names.size, factors }
}

// Each index is a letter and its primes.
fn index_names(subscript: Str) -> List<Text> {
  var names = List<Text>()
  for char in subscript.chars {
    if char != '\'' { names.push("") }
    names[names.size - 1].push_char(char)
  }

  names
}

// Adds up the product of the factors, for every way of giving each index a stage.
pub fn Sum.value(self, method: Method) -> Fraction {
  var total = Fraction.whole(0)
  stage_count = method.b.size
  for choice in 0..stage_count.pow(@index_count) {
    stages = List.filled_by(@index_count, index => choice / stage_count.pow(index) % stage_count)
    numbers = @factors.map(factor => match factor {
      :b(i) => method.b[stages[i]]
      :c(i) => method.c[stages[i]]
      :a(i, j) => method.a[stages[i]][stages[j]]
    })

    if numbers.any(number => number.is_zero()) { continue }
    var product = Fraction.whole(1)
    for number in numbers { product = product.mul(number) }
    total = total.add(product)
  }

  total
}
