// What the guide says of each custom, fifty years on.
import ../rules/customs { Blend, Custom }

pub table thriving(custom: Custom) -> Str {
  :seed_blessing  => "Every spring the Rangels still carry the red ears three times around this cross. A professor told us that this corn grows nowhere else on earth. They go around a fourth time now, to ask that nothing else comes up."
  :telling_bees   => "Don Fausto told these bees the news until he was a hundred and one. The evening he died, somebody had to sit down and tell them, and we've taken turns ever since. Sit on the left, please."
  :first_tortilla => "Mind your head. The day's first tortilla still goes over this wall, and a roll comes back. That's eighteen thousand each way, and neither family will be the one to stop."
  :brides_blue    => "You can tell a Tapia by her blue hands. They still dip a bride's shawl once for each year that she was kept waiting. My mother's is nearly black."
  :souls_supper   => "This oven crossed the bridge with its embers in, so it has never been cold. Each November there's a loaf on the table for everyone who ever lived in either village. The dead found the new address without any trouble."
  :purple_waltz   => "The jacaranda sulked for three years, and then flowered overnight. The Bravos came out in their nightshirts and played. We still dance until the petals are flat, and everybody's good shoes are purple."
  :bread_bell     => "That's María Gorda. We're on our fourth priest, and each has been told to put away his watch and ring when he smells the bread. If the Ortegas oversleep, so does the sun."
  :anvil_salute   => "On feast days a Galván strikes this anvil, and the Bravos tune to it. It took a knock on the cart and went a little flat, so our band can't play with any other."
  :saints_walk    => "In a dry year the priest and the band still take San Isidro out to look at the fields. They stop where he can see the volcano, and let him think about it for a while."
  :radio_night    => "The serial ended in 1951, and the radio in 1968. The Tapias still come to the Galváns' on Thursdays, and sit facing it, and give advice."
  :measuring      => "Every child born here is stood against this door, and gets a shirt woven to fit. The worn notches were cut in the old village. That one's me, at six, on tiptoe."
  :pear_quarrel   => "The carter planted this tree exactly on the line, so Doña Chela and Don Fausto had nineteen more years of quarreling. Their heirs do it every August, from a script. Have a pear. It's disputed."
}

pub table inherited(blend: Blend) -> Str {
  :honeyed_seed   => "The bees kept getting into the Rangels' seed, and that year it came up thick. So now we dip it in honey, and tell it the news as we plant. Corn likes a scandal."
  :blue_tortillas => "At the first wedding there was no shawl, so the Tapias ground blue corn instead, and threw the first tortilla over the bride's wall. Whoever it hits is next."
  :table_dance    => "That first November nobody knew what to do, until a Bravo climbed on the table and began a waltz. Now we all dance on it, and leave gaps for the dead."
  :iron_angelus   => "Father Anselmo had to wake people somehow, and the anvil was right there. It's thirty-three strokes, at five in the morning. Our priests all have one large arm."
  :radio_sermon   => "In the first drought, Father Anselmo carried the radio around the fields under a canopy until it forecast rain. It has never failed, though once it took eleven weeks."
  :disputed_inch  => "The Tapias took to measuring children against this tree, forgetting that it grows too. Every result is disputed, and then we share the pears. Officially, I've been shrinking since 1981."
}

// What's left of a custom that lapsed. Each has to be true whatever ended it.
pub table trace(custom: Custom) -> Str {
  :seed_blessing  => "We buy our seed in sacks now. When a red kernel turns up, the old people put it in a pocket and won't say why."
  :telling_bees   => "When somebody brings stale news, we say, “Go tell the bees.” I was twenty before I knew that anyone had."
  :first_tortilla => "The Rangels still set the day's first tortilla to one side. It just sits there."
  :brides_blue    => "Brides wear white here, as they do anywhere. But we still call a long engagement a dark blue one."
  :souls_supper   => "Each house feeds its own dead now. The Ortegas always make one loaf too many, for whoever has been forgotten."
  :purple_waltz   => "There's a little stamp in the way that we waltz. Outsiders think it's a mistake, but it was for the petals."
  :bread_bell     => "We have alarm clocks. But watch the old people when they smell bread. They cross themselves."
  :anvil_salute   => "The band still waits a moment before it starts, listening for something. Then each plays in his own key."
  :saints_walk    => "In a dry year we write to the Ministry. It works about as often, but there's no music."
  :radio_night    => "Nobody here ever heard how the serial ended. There are two schools of thought, and they don't intermarry."
  :measuring      => "The school nurse does it, in centimeters. We still say that a tall child is running out of door."
  :pear_quarrel   => "They were perfectly polite to each other ever after. Everyone says that it was terrible to see."
}
