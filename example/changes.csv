change,kind,model,revision,time
ECO-11,firmware,atlas-4tb,B,2026-03-02T00:00:00Z
ECO-12,label,atlas-1tb,B,2026-03-16T00:00:00Z
ECO-12,label,atlas-2tb,B,2026-03-16T00:00:00Z
ECO-12,label,atlas-4tb,C,2026-03-16T00:00:00Z
