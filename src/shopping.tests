import ./samples { recipe }
import ./scaling

test "adds up what the cake and its frosting share, and leaves out the frosting itself" {
  dish = samples.dish([
    (
      "cake.recipe",
      recipe("serves: 8", "1/2 cup Butter; 3 eggs; 1 batch frosting; butter, for the pan; salt"),
    ),
    ("frosting.recipe", recipe("", "4 tbsp butter; 1 egg; 1 batch glaze")),
    ("glaze.recipe", recipe("", "4 oz egg")),
  ])
  version = scaling.scale(dish, dish.main().recipe.sizes[0]).versions[0]
  expect list(dish, version)
      .map(item => "{item.name.one}: {measures.written(item.amount)}: {item.has_extra}")
    == ["egg: 4 oz: false", "butter: ¾ cup: true", "egg: 4: false", "salt: : true"]
}
