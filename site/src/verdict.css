.verdict {
  padding: 12px 16px;
  border: 1px solid rgb(199 154 75 / 0.55);
  border-radius: 12px;
  background: var(--card);
  text-align: center;
}

.stars { color: #4d4066; line-height: 1 }
.stars span { display: inline-block }
.stars .won { color: var(--primary) }
.verdict .stars { font-size: 2.6rem }

@media (prefers-reduced-motion: no-preference) {
  .verdict .won { animation: arrive 0.5s backwards cubic-bezier(0.3, 1.6, 0.6, 1) }
  .verdict .won:nth-child(2) { animation-delay: 0.2s }
  .verdict .won:nth-child(3) { animation-delay: 0.4s }
}

@keyframes arrive {
  from { transform: scale(0) rotate(-140deg) }
}

.remark {
  margin: 2px 0 10px;
  font-style: italic;
  line-height: 1.3;
}

ul { margin: 0; padding: 0 }

li {
  display: flex;
  gap: 5px;
  align-items: center;
  margin: 5px 0 0;
}

li b { margin-left: auto; font-weight: 400 }

.note { width: 29px }
.note::before { content: "♪" }

.total {
  margin-top: 10px;
  padding-top: 4px;
  border-top: 1px solid var(--border);
  font-size: 1.15rem;
}

.total b { color: var(--primary); font-size: 1.7rem }

/* In a contrast theme, every star has the text's color, and those that aren't won are hollow. */
@media (forced-colors: active) {
  .stars, .stars .won { color: inherit }
  .stars span:not(.won) { visibility: hidden }
  .stars span:not(.won)::before { content: "☆"; position: absolute; visibility: visible }
}
