@import "stet/look";
@import "./styles/page.css";
@import "./styles/stage.css";
@import "./styles/survey.css";
@import "./styles/cards.css";
@import "./styles/help.css";
@import "./styles/small-screens.css";

@palette { color: #ffc93c; gray: warm }
