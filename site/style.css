/* Each screen has one sheet. That has its plain rules, and then what small windows change in them.
   A window is narrow up to 700px, and short up to 480px. A phone's is either, here and in
   src/play/framing.stet. */
@import "stet/look";
@import "./styles/shared.css";
@import "./styles/title.css";
@import "./styles/flight.css";
@import "./styles/changeover.css";
@import "./styles/finale.css";

@palette { color: #f2b441; gray: cool }
