@import "stet/look";
@import "./styles/console.css";
@import "./styles/plot.css";
@import "./styles/setup.css";
@import "./styles/paste.css";
@import "./styles/steps.css";
@import "./styles/window.css";
@import "./styles/map.css";
@import "./styles/readings.css";

@palette { color: #35c4f0; gray: cool }
