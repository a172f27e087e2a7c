# Reviews

## 2027-01-09, of f6bfce8

I read the rules, the page and their claims, and played the built page in Chromium by mouse, keys, pen and emulated touch. No real phone was used.

- I played 31 games to the end, over all nine days, with some 480 pauses, a Stop pressed in each, and the Short day switch flipped at random. The tallies, the clock, the heading, the winner and the saved times were always right, including with a home one short of half the number.
- I tried two tabs that each won a day, storage that was full, blocked or cut short, double clicks, keys held across a pause, keys in How to play, a canceled touch, and 10 to 240 frames a second.
- I measured two briefings, day 9 and its closing card at 644 sizes, with and without touch.

I found no break of SPEC.md's three rules, no lost time and no panic.

### Bugs

1. **On the smallest phones, the gauges hide your bee, a marked rival and part of her warning.**
   - Input: in a touch window of 360 by 600, start day 8, and hold a finger at the swarm's upper left edge, on the word "Ready". A rival comes up and warns you at about 0:05.
   - Right: you can see your bee, the mark and the red circle. The ticket says "I need to see those", and README.md says that the swarm is wholly in view and that a bee in reach is marked.
   - Seen: "Ready" lies over your bee, the rival and all but a sliver of her mark. Most of the circle's rim still shows. Just right of the swarm's top, "Flair" hides about half of both bees, the mark and the circle, and the gold ring too. It does the same at 640 by 340. The gauges cover about 2% of where a bee can stand at 360 by 600, and none of it at 390 by 664 or 844 by 390.
2. **Pause does nothing while a finger is steering.**
   - Input: in a touch window of 390 by 664, start day 8, keep one finger on the swarm, and tap Pause with another.
   - Right: the game pauses. README.md gives that button as the only way to pause by touch, and the waggle button takes a second finger.
   - Seen: three taps did nothing, and the clock ran on. A tap worked once the first finger was lifted. A tap was ignored at 360 by 600 too.
3. **In a nearly square window, the title is cut off.** This is only ugly.
   - Input: open the page in a touch window of 601 by 600.
   - Right: the title can be read, since README.md says that the game fits from 360 by 600.
   - Seen: it wraps to four lines. The top of "Dance" is out of the window, and the foot of "Oak" is under the swarm.

### For the owner to decide

- **A day that drags can't be shortened.** README.md says that the switch is refused once any home has had half the number. The ticket makes no such exception, and asks for the switch because day 9 can last over three minutes. In six day 9s with a scripted mouse, a home had 15 by between 0:23 and 1:36, and the two longest went on for more than a minute after that. A seventh lasted 13:31. So by the time that a day feels long, the card is likely to say "Too late to shorten", and you have to start over. Should the switch then end the day, for the home that got there first?
- **The coach still hides your bee in a window just over 760 by 540.** README.md promises a clear swarm only in smaller or upright windows. At 800 by 560, on day 8, stand at the very foot until you're warned: her line covers your bee, and the lower half of the mark and the circle. At 1024 by 768 it covers only their lower part. Should she be below the swarm everywhere?
