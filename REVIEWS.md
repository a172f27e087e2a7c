# Reviews

## 2027-01-09, of f6bfce8

I read the rules, the page and their claims, and played the built page in Chromium by mouse, keys, pen and emulated touch. No real phone was used.

- I played 31 games to the end, over all nine days, with some 480 pauses, a Stop pressed in each, and the Short day switch flipped at random. The tallies, the clock, the heading, the winner and the saved times were always right, including with a home one short of half the number.
- I tried two tabs that each won a day, storage that was full, blocked or cut short, double clicks, keys held across a pause, keys in How to play, a canceled touch, and 10 to 240 frames a second.
- I measured two briefings, day 9 and its closing card at 644 sizes, with and without touch.

I found no break of SPEC.md's three rules, no lost time and no panic.

### Bugs

1. **On the smallest phones, the gauges hide your bee, a marked rival and part of her warning.**
   - Input: in a touch window of 360 by 600, start day 8, and hold a finger at the swarm's upper left edge, on the word "Ready". A rival comes up and warns you at about 0:05.
   - Right: you can see your bee, the mark and the red circle. The ticket says "I need to see those", and README.md says that the swarm is wholly in view and that a bee in reach is marked.
   - Seen: "Ready" lies over your bee, the rival and all but a sliver of her mark. Most of the circle's rim still shows. Just right of the swarm's top, "Flair" hides about half of both bees, the mark and the circle, and the gold ring too. It does the same at 640 by 340. The gauges cover about 2% of where a bee can stand at 360 by 600, and none of it at 390 by 664 or 844 by 390.
2. **Pause does nothing while a finger is steering.**
   - Input: in a touch window of 390 by 664, start day 8, keep one finger on the swarm, and tap Pause with another.
   - Right: the game pauses. README.md gives that button as the only way to pause by touch, and the waggle button takes a second finger.
   - Seen: three taps did nothing, and the clock ran on. A tap worked once the first finger was lifted. A tap was ignored at 360 by 600 too.
3. **In a nearly square window, the title is cut off.** This is only ugly.
   - Input: open the page in a touch window of 601 by 600.
   - Right: the title can be read, since README.md says that the game fits from 360 by 600.
   - Seen: it wraps to four lines. The top of "Dance" is out of the window, and the foot of "Oak" is under the swarm.

### For the owner to decide

- **A day that drags can't be shortened.** README.md says that the switch is refused once any home has had half the number. The ticket makes no such exception, and asks for the switch because day 9 can last over three minutes. In six day 9s with a scripted mouse, a home had 15 by between 0:23 and 1:36, and the two longest went on for more than a minute after that. A seventh lasted 13:31. So by the time that a day feels long, the card is likely to say "Too late to shorten", and you have to start over. Should the switch then end the day, for the home that got there first?
- **The coach still hides your bee in a window just over 760 by 540.** README.md promises a clear swarm only in smaller or upright windows. At 800 by 560, on day 8, stand at the very foot until you're warned: her line covers your bee, and the lower half of the mark and the circle. At 1024 by 768 it covers only their lower part. Should she be below the swarm everywhere?

## 2027-01-09, of 33a5289

This second review looked where the one above didn't. The code is the same, so that one's bugs and questions still stand. I used only Chromium, with emulated touch, and didn't listen to the sound.

- I made 100 runs, most of them bent, over all nine days, and worked out where each should point from where the bee and the sun were painted. The map's mark was always within a meter of that.
- I ran the rules through 360 scripted games on days 6, 8 and 9, and 90 of random input over all nine. Days 6 and 8 were about as hard at 30, 60 and 144 frames a second. With no signals, none of 180 day 9s was won, from any of five places on the swarm.
- I played one day in the page for 30 minutes by its clock, with a run every half second. Frames got no slower, and the heap grew by under 3 MB.
- I tried a reset of the browser's graphics, larger fonts, high contrast, other keyboard layouts, a laptop with both a mouse and touch, Back and reload, keys after a click off the swarm, three mouse buttons, a resting finger, and turning a phone during a run.

I found no break of SPEC.md's three rules and no panic.

### Bugs

1. **If the browser's graphics are reset, the map and all its homes vanish.** A reset can follow a driver's crash or update. I forced one.
   - Input: in a Chromium that draws canvases on the GPU, start day 5 and pause. Restart the GPU process, and press Carry on. I ran it headless with `--enable-gpu --use-angle=swiftshader --enable-unsafe-swiftshader --ignore-gpu-blocklist --enable-gpu-rasterization`, and sent DevTools' `Browser.crashGpuProcess`.
   - Right: the pictures come back, since the browser restores every canvas and the day carries on. Day 5 has no ring, and its briefing says to read the oak's angle from the map.
   - Seen: the oak, the barrel, the fields and the rings of seconds are gone, and so are the sky, the bough and the cluster under the bees. The moving bees and the sun are still drawn. Start over brings nothing back. Choosing another day brings back the map, but not the rest.
2. **With a larger font set in the browser, the game no longer fits.**
   - Input: set Chromium's font size, not its zoom, to Very large (24 pixels) or Large (20), and start day 6.
   - Right: the map, the readout and the buttons are wholly in view and can be read. README.md promises a fit from 360 by 600, or 640 by 340, and names no font size.
   - Seen: at Very large, the map is 25 pixels across in a window of 960 by 545, where it's usually 180, and 97 at 1280 by 585. At 640 by 340, the readout runs out of the window, and the heading of day 1's briefing is above the top, where it can't be scrolled to. At Large, in a touch window of 390 by 664 or 360 by 600, a third of the waggle and Stop buttons is below the window.
3. **A waggle can go on after the mouse's button is let go.** It takes an unusual order of presses.
   - Input: on day 1, at 1280 by 800, press the right button just outside the swarm's picture, and keep it down as you move in. Press the left, and let go of the right. A second after pressing the left, move out of the picture and let go of it.
   - Right: a run of 0.8 seconds, which is what you get if the right button is first pressed inside the picture.
   - Seen: she waggles on to 2.4 seconds, and her watchers are shown the map's edge. The coach says "The map ends there, so let go." with no button down.
4. **In high contrast, the tally has no bars.** This is only ugly, since the numbers remain.
   - Input: turn on forced colors, as Windows' contrast themes do, and start day 9.
   - Right: the bars show, and the Sound button can be seen.
   - Seen: there are no bars in the light theme or the dark. In the light one, Sound is cream on white, and all but invisible.

### For the owner to decide

- **On other keyboard layouts, the letters aren't the ones that the page names.** A, D, W and S go by their place on a US keyboard, which looks deliberate, but neither the page nor README.md says so. On Colemak, S turns her right and gives no signal. On AZERTY, W doesn't walk. P goes by its letter, so on a Russian layout that key doesn't pause. The arrows, Space and Escape don't depend on the layout. Should the page say this, or follow the letters?
