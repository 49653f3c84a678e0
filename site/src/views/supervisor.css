.supervisor {
  flex: none;
  width: var(--supervisor-size, 5rem);
  height: var(--supervisor-size, 5rem);
  border: 4px solid var(--brass);
  border-radius: 50%;
  background: #9db5a0;
  box-shadow: var(--shadow);
}

.skin { fill: #efc7a2 }
.lines { fill: none; stroke: var(--soot); stroke-width: 2; stroke-linecap: round; stroke-linejoin: round }
.hat { transform-origin: 60px 40px; transition: transform 0.15s }
.appalled .hat { transform: translateY(-6px) rotate(-9deg) }
.appalled .skin { fill: #eeae93 }
